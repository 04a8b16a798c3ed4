fn ways(
  switch: Switch,
  in_use: List<Text>,
  is_blocked: Bool = false,
  is_adrift: Bool = false,
) -> Text {
  evidence = Evidence { installed: ["1", "2", "3", "4"], in_use, is_adrift }
  finish = switch.finish(evidence) else "nowhere"
  "on to {finish}, back to [{switch.retreats(evidence, is_blocked).join(" ")}]"
}

expect ways(Switch {}, ["1", "3"]) == "on to 3, back to [1]"
expect ways(Switch {}, ["1", "2", "3"]) == "on to 3, back to [2 1]"
expect ways(Switch {}, ["3"]) == "on to 3, back to []"
expect ways(Switch {}, ["3"], is_blocked: true) == "on to 3, back to [2]"
expect ways(Switch {}, ["1"], is_blocked: true) == "on to 1, back to []"
expect ways(Switch {}, [], is_adrift: true) == "on to 4, back to [3]"
expect ways(Switch {}, ["2"], is_adrift: true) == "on to 4, back to [2]"
expect ways(Switch {}, ["1", "2"], is_adrift: true) == "on to 2, back to [1]"
expect ways(Switch { to: "1" }, ["1", "3"]) == "on to 1, back to [3]"
expect ways(Switch { from: "3" }, ["1", "3"]) == "on to 1, back to [3]"
expect ways(Switch { from: "3" }, ["3"]) == "on to nowhere, back to [3]"
