// Whose sign-offs and confirmations a race takes. stand_ins.tests has those with `any_role`.
import ../events { Refusal }
import ../feed_lines { clock, count_port, count_valley, end_review, retract, sign_off }
import ../policy { Policy }
import ../samples { demo_setup, desk_after, feed }

test "a sign-off needs a role that its own race asks for, but a review doesn't" {
  var demo = demo_setup()
  demo.analysts[1].role = "analist"
  demo.races[1].policy = Policy { ..demo.policy, sign_offs: Map.of_pairs([("analist", 1)]) }
  var desk = desk_after([clock("20:00"), count_port(8000, 2000)], demo)

  expect feed(edit desk, sign_off("North", "Bo", "Ames")) fails Refusal.role_not_asked_for(
    "analist"
  )
  _ = feed(edit desk, retract("North", "Bo"))
  expect feed(edit desk, sign_off("North", "Bo", "Boyd")) fails Refusal.role_not_asked_for(
    "analist"
  )
  _ = feed(edit desk, end_review("North", "Bo"))

  _ = feed(edit desk, count_valley(5000, 6000, 1000))
  expect desk.races[1].figures.uncounted == 0
  expect feed(edit desk, sign_off("South", "Ann", "Diaz")) fails Refusal.role_not_asked_for(
    "analyst"
  )
  _ = feed(edit desk, sign_off("South", "Bo", "Diaz"))
  expect desk.races[1].status == :projected(1)
}
