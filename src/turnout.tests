import ./samples { answered_by }

test "a question counts those with unquoted words under it, once each" {
  responses = [
    answered_by("ann", [(0, "Hello."), (1, "No."), (1, "Never."), (2, "> Say why.")]),
    answered_by("ann", [(1, "Still no.")]),
    answered_by("bob", [(3, "Yes."), (1, "Yes.")]),
  ]
  expect count(["Agree?", "Why?", "More?"], responses) == [
    Turnout { wording: "Agree?", senders: 2, responses: 3 },
    Turnout { wording: "Why?", senders: 0, responses: 0 },
    Turnout { wording: "More?", senders: 1, responses: 1 },
  ]
}
