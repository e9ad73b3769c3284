# These logs keep their timestamp in `ts`, and their event's name in `event`.
log { time: ts, type: event }

event login { user.name: text, ok: bool, country: text? }
event `password.reset` { user.name: text }

# Two failures and then a success from another country, with no reset to explain it.
query guessed within 10m {
  login(user.name as $user, country as $from, ok == false)
  then login(user.name == $user, ok == false) within 1m
  then no `password.reset`(user.name == $user)
    before login(user.name == $user, ok == true, country != $from or not has country)
}
