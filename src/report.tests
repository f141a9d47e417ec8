// What `report` and `leaves` print.
import server/scenarios
import ./sample_tool { output_of, wide_lines, with_tool }

test "the report replays the archive's own history with plain halving" with scenarios {
  with_tool(() => {
    // Halving leaves two behind at each split, so these 40 take 18 leaves of 2 and one of 4.
    _ = output_of("import db", wide_lines(1, List.filled_by(25, i => i)))
    _ = output_of("import db", wide_lines(1, List.filled_by(15, i => 25 + i)))
    expect output_of("report db") == """
      messages                        40
      pages of all kinds              12
      free pages                       0

      leaves
        in this archive               10  99.9% full
        with plain halving            19  52.6% full

      how room was made
        ascending splits               9
        descending splits              0
        shifts sideways                0
        two pages into three           0
        a lone page halved             0

      """

    // Backward, it leaves three behind, so the order of arrival has to count.
    _ = output_of("import back", wide_lines(1, List.filled_by(40, i => -i)))
    expect output_of("report back").contains("with plain halving            13  76.9% full")
  })
}

test "after a delete, the report replays what remains, and counts the free pages" with scenarios {
  with_tool(() => {
    _ = output_of("import db", wide_lines(1, List.filled_by(1240, i => i)))
    expect output_of("delete db --to 1199") == "deleted 1,200 messages\n"
    expect output_of("report db") == """
      messages                        40
      pages of all kinds             315
      free pages                     303

      leaves
        in this archive               10  99.9% full
        with plain halving            19  52.6% full

      how room was made
        ascending splits             309
        descending splits              0
        shifts sideways                0
        two pages into three           0
        a lone page halved             0

      """

    // These come back last, and backward.
    _ = output_of("delete db --to 1238")
    _ = output_of("import db", wide_lines(1, List.filled_by(39, i => 1238 - i)))
    expect output_of("report db").contains("with plain halving            13  76.9% full")
  })
}

test "the start of a run doesn't split the full pages that the last one left" with scenarios {
  is_by_conversation = each(true, false)
  input = List.filled_by(240, i => {
    (batch, position) = (i / 80, i % 80)
    (conversation, time) = if is_by_conversation {
      (1 + batch, 80 - position)
    } else {
      (1, 161 - 80 * batch + position)
    }

    "{conversation}\t{time}\t{"x".repeat(74)}\n"
  })

  with_tool(() => {
    expect output_of("import db", input.join(""))
      == "stored 240 messages, skipped 0 already there\n"
    expect output_of("report db") == """
      messages                       240
      pages of all kinds               8
      free pages                       0

      leaves
        in this archive                6  98.4% full
        with plain halving             9  65.6% full

      how room was made
        ascending splits               {if is_by_conversation { 0 } else { 3 }}
        descending splits              {if is_by_conversation { 3 } else { 0 }}
        shifts sideways                0
        two pages into three           2
        a lone page halved             0

      """
  })
}

test "a run is noticed across commands, and `leaves` shows it" with scenarios {
  with_tool(() => {
    for time in reverse 0..9 { _ = output_of("add db 1 {time} {"x".repeat(990)}") }
    expect output_of("leaves db") == """
      page\tfirst\tlast\tmessages\tfull\trun
      1\t1:0\t1:0\t1\t24.9%\tdescending
      4\t1:1\t1:4\t4\t99.9%\t-
      2\t1:5\t1:8\t4\t99.9%\t-

      """
  })
}

test "an empty archive has one empty leaf" with scenarios {
  with_tool(() => {
    expect output_of("import db") == "stored 0 messages, skipped 0 already there\n"
    expect output_of("scan db") == ""
    expect output_of("leaves db").ends_with("\n1\t-\t-\t0\t0.0%\t-\n")
    expect output_of("report db").contains("with plain halving             1  0.0% full")
  })
}
