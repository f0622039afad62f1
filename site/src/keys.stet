import widgets/shortcuts { Command }
import ./play { Tool }
import ./rules/team { Team }

pub type Order = hitch(Team) | choose_tool(Tool) | haul | mute | new_crossing | help

pub const commands: List<Command<Order>> = [
  Command { id: :hitch(1), label: "One horse", keys: "1" },
  Command { id: :hitch(2), label: "Two horses", keys: "2" },
  Command { id: :hitch(3), label: "Three horses", keys: "3" },
  Command { id: :hitch(4), label: "Four horses", keys: "4" },
  Command { id: :hitch(5), label: "Five horses", keys: "5" },
  Command { id: :choose_tool(:drill), label: "Drill", keys: "d" },
  Command { id: :choose_tool(:steer), label: "Steer", keys: "s" },
  Command { id: :choose_tool(:planks), label: "Planks", keys: "p" },
  Command { id: :haul, label: "Haul", keys: "h" },
  Command { id: :mute, label: "Sound on or off", keys: "m" },
  Command { id: :new_crossing, label: "New crossing", keys: "n" },
  Command { id: :help, label: "How to play", keys: "?" },
]
