test "a failure's text says what's wrong, and where" {
  expect "{Error { path: "/a", reason: :not_empty }}" == "/a: the folder isn't empty"
  expect "{Conflict { path: "/a", changed: :name }}"
    == "another run has made, removed or replaced /a"
  expect "{Conflict { path: "/a", changed: :size }}" == "another run has changed the size of /a"
  expect "{Conflict { path: "jan", changed: :vintage }}"
    == "another run has kept a vintage named jan"
  expect "{RunEnded {}}" == "the run has already ended, or is another volume's"
}
