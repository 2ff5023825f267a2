fn syntax_of(contents: Str) -> Syntax { for_contents(contents.char_list()) }

test "the syntax goes by a file's name, and by how a string's contents begin" {
  expect for_file("a.json", []) == :json and for_file("dockerfiles/a", []) == :mixed
  expect for_file(each("a/Dockerfile", "Containerfile.dev"), []) == :dockerfile
  expect for_file(each("a.yaml", "a.yml"), []) == :yaml and for_file("a.toml", []) == :toml
  expect for_file("a.sh", []) == :shell and for_file("a", "#!/bin/sh".char_list()) == :shell
  expect for_contents(
    each(` {"a": 1}`, `{ "$a": 1 }`, "\{ a: 1 }", `[ "$a", "b" ]`, `"$a":1`).char_list()
  ) == :mixed
  expect for_contents(each("key: 'a'", `"$a": 1`).char_list()) == :yaml
  expect for_contents(each("", "echo a: 'b'").char_list()) == :shell
}

test "a command is one whatever its name and arguments look like, even in a group" {
  name = each("echo", ":", "/bin/a", `"$A"`, `"$A"/b`, `"./a, b"`, "'a: b'", `A="b: c"`, "A='b: c'")
  arguments = each("=== Go ===", "==", `"a"`, "'a, b'", `"${A:=1}"`, "-f a", "a = b", "a: b", "> a")
  around = each("@", "# a: b\n\n@\nc = d", "\{ @; }", "\{\n  @\n}")
  expect syntax_of(around.replace("@", "{name} {arguments}")) == :shell
}

test "a test is a command whatever it compares" {
  operand = each(`"a"`, "'a'", "a", "1", `""`, `"a, b"`, `"a: ]"`, `"$A, b"`, "x$A", "`a b`")
  condition = each(`@ = "$A" ]`, "@ != , ]", "@ -lt 2 ]", "@ ] && a", "@ ]; a", "! @ ]", "-n @ ]")
  line = "[ " + condition.replace("@", operand)
  expect syntax_of(each(line, "[" + line.replace(" ]", " ]]")) + each("", "\na, b")) == :shell
}

test "a list or an object isn't a command, however it's laid out" {
  item = each(`"a"`, `"a b"`, `"a ] && b"`, `"a\" = "`, "'a b'", "-1", "true", "[ ]", `{ "a": 1 }`)
  shape = each(
    "[_@_]",
    "[_@_] # a",
    "[_@,_@_]",
    "[_@ ,_@_]",
    "[_@,@_]",
    "[_@ // a b\n]",
    "[_/* a b */ @_]",
    `[_"$a b",_@_]`,
    "[_a b, @_]",
    "[_a: @_]",
    "[[_@_],_[_@_]]",
    `{_"a b":_@_}`,
    `{_"$a" :@_}`,
    "\{_a: @_}",
    "\{_// a b\n}",
  )
  expect syntax_of(shape.replace("_", each("", " ", "\r\n  ")).replace("@", item)) == :mixed
}

test "YAML is YAML however its first key is quoted" {
  key = each("a", "a b", "$a", "a: b", "a, b", "a = b", "[", "#", `a\" b`, "a'' b", "")
  quoted = each("\"{key}\"", "'{key}'") + each(":", " :")
  value = each("", " b", "\t\"b\"", " |\n  b", "\r\n  - b", " # b")
  expect syntax_of(each("", "# a\n  ") + quoted + value) == :yaml
}

test "TOML isn't a command, however it starts" {
  start =
    each("a = 1", `a ="b"`, "a.b\t= [", `"a b".c = 1`, `"a"=1`, "[a]", "[ a.b ]", `[[ "a b" ]] # c`)
  expect syntax_of(start + "\nc = 'd'") == :mixed
}
