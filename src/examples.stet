// The examples are built in, so that the command is all that has to be copied to a computer.

pub type Example = maze | sand | path | frogs | triangle | layers

const files = embed "../examples/"

pub fn names() -> List<Text> { Example.all.map(example => "{example.name}") }

pub fn Example.source(self) -> Text {
  (_, bytes) =
    files.first_where(((name, _)) => name == "{@name}.txt") else panic("each example has a file")
  bytes.utf8() else panic("the examples are UTF-8")
}
