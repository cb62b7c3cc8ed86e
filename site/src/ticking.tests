import calls { CallErrorKind }

test "no status that a network sends in the server's place counts as the server's refusal" {
  for status in 200..600 {
    kind = CallErrorKind.for_bare_status(status, false)
    expect not is_refusal(CallError { kind, message: "", status })
  }
}
