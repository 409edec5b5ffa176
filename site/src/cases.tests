import ./fixtures { case, jan, span }

fn set_for(day: Day, is_counted: Bool = true, purpose: Purpose = :status) -> Case {
  hearing = Hearing { span: span(day, 930, 1000), is_counted, purpose }
  Case { ..case("Hartley", :adeyemi, :pike), next: hearing }
}

test "a counted delay costs every calendar day after today, and an excluded one costs none" {
  expect case("Hartley", :adeyemi, :pike).days_left(jan(8)) == 60
  expect set_for(jan(11)).days_left(jan(8)) == 57
  expect set_for(jan(29)).days_left(jan(8)) == 39
  expect set_for(jan(29), is_counted: false).days_left(jan(8)) == 60
}

test "days are used as they pass, unless the delay is excluded" {
  expect set_for(jan(29)).after_waiting(jan(8), jan(11)).used == 33
  expect set_for(jan(29), is_counted: false).after_waiting(jan(8), jan(11)).used == 30
}

test "when its day comes a case needs a new date, unless it came for trial" {
  expect not set_for(jan(12)).after_waiting(jan(8), jan(11)).awaits_date()
  expect set_for(jan(11)).after_waiting(jan(8), jan(11)).awaits_date()
  tried = set_for(jan(11), purpose: :trial).after_waiting(jan(8), jan(11))
  expect tried.is_on_trial(jan(11)) and not tried.has_reached_trial(jan(11))
  expect tried.has_reached_trial(jan(12)) and not tried.is_on_trial(jan(12))
  expect not tried.awaits_date()
}
