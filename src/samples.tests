// The drawings in examples/, for every module's tests.
const files = embed "../examples/"

pub fn sample(name: Str) -> Text {
  for (file, bytes) in files {
    if file == "{name}.txt" { return bytes.utf8() else panic("the examples are text") }
  }

  panic("there's no such example")
}
