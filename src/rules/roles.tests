// Whose decisions a race takes. stand_ins.tests has the people with `any_role`.
import ../events { Refusal }
import ../feed_lines {
  clock, confirm, count_port, count_valley, end_review, retract, sign_off, withdraw_confirmation,
  withdraw_sign_off,
}
import ../policy { Policy }
import ../samples { ames_before_close, close_race, demo_setup, desk_after, feed }

test "a sign-off needs a role that its own race asks for, but a review doesn't" {
  var demo = demo_setup()
  demo.analysts[1].role = "analist"
  demo.races[1].policy = Policy { ..demo.policy, sign_offs: Map.of_pairs([("analist", 1)]) }
  var desk = desk_after([clock("20:00"), count_port(8000, 2000)], demo)

  expect feed(edit desk, sign_off("North", "Bo", "Ames")) fails :role_not_asked_for("analist")
  _ = feed(edit desk, retract("North", "Bo"))
  expect feed(edit desk, sign_off("North", "Bo", "Boyd")) fails :role_not_asked_for("analist")
  _ = feed(edit desk, end_review("North", "Bo"))

  _ = feed(edit desk, count_valley(5000, 6000, 1000))
  expect desk.races[1].figures.uncounted == 0
  expect feed(edit desk, sign_off("South", "Ann", "Diaz")) fails :role_not_asked_for("analyst")
  _ = feed(edit desk, sign_off("South", "Bo", "Diaz"))
  expect desk.races[1].status == :projected(1)
}

test "a confirmation needs someone on the roster, in a role that the race asks for" {
  var demo = demo_setup()
  demo.analysts[1].role = "producer"
  var desk = desk_after(close_race, demo)
  expect feed(edit desk, confirm("South", "Bo", "Diaz")) fails :role_not_asked_for("producer")
  expect feed(edit desk, confirm("South", "Zed", "Diaz")) fails :unknown_analyst("Zed")
  expect feed(edit desk, withdraw_confirmation("South", "Zed")) fails :unknown_analyst("Zed")
  expect feed(edit desk, confirm("South", "Ann", "Boyd")) fails :unknown_candidate("Boyd")
}

test "only people on the roster make decisions" {
  var desk = desk_after(ames_before_close)
  decision =
    each(withdraw_sign_off("North", "Zed"), retract("North", "Zed"), end_review("North", "Zed"))
  expect feed(edit desk, decision) fails :unknown_analyst("Zed")
  expect feed(edit desk, sign_off("North", "ann", "Ames")) fails :unknown_analyst("ann")
}
