import ./helpers { details_of, entry_of, outline_of }

test "whoever sat out an earlier release's meeting still does, and has read each of its talks" {
  earlier = MeetingV1 {
    details: details_of("Vortices"),
    stage: :first_round,
    parts: ["theory", "method"].map(id => Part { id, outline: outline_of("Talk", "ann") }),
    questions: [Question { id: "q1", part_id: "theory", wording: entry_of("Q1", 1).wording }],
    sitting_out: ["di", "ed"],
  }

  later = Meeting.upgrade(earlier)
  expect (later.details, later.stage, later.parts, later.questions, later.sitting_out)
    == (earlier.details, earlier.stage, earlier.parts, earlier.questions, earlier.sitting_out)
  expect later.readers.map(it => "{it.user_id} {it.part_id}")
    == ["di theory", "ed theory", "di method", "ed method"]
}
