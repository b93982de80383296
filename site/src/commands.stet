// The keyboard's shortcuts.
import widgets/shortcuts { Command }
import ./board
import ./clock
import ./cursor { Tool }
import ./rules/pieces { Kind }
import ./screen

pub type Order = choose(Tool) | undo | pause | change_speed | help

pub live available = tool_commands()
  + [
    Command { id: Order.choose(:hill), label: "Hill", keys: "6" },
    Command { id: Order.choose(:remove), label: "Remove", keys: "x" },
    Command { id: Order.undo, label: "Undo", keys: "u" },
    Command { id: Order.undo, label: "Undo", keys: "mod+z" },
    Command { id: Order.pause, label: "Pause, or go on", keys: "p" },
    Command { id: Order.change_speed, label: "Change the speed", keys: "s" },
    Command { id: Order.help, label: "Field guide", keys: "?" },
  ].filter(command => applies(command.id, screen.is_making))

table applies(order: Order, is_making: Bool) -> Bool {
  :choose(:hill)                   | false => false
  :undo or :pause or :change_speed | true  => false
  _                                | _     => true
}

var listener = shortcuts.Listener()

fn tool_commands() -> List<Command<Order>> {
  offered = Kind.all.filter(kind => board.offers(kind))
  offered.map(kind => Command {
    id: Order.choose(:place(kind)),
    label: kind.label,
    keys: "{Int(kind) + 1}",
  })
}

pub fn handle_key(event: KeyEvent) {
  match @listener.press(event, @available) else return {
    :choose(tool) => cursor.choose(tool)
    // There's no redo, so a key that's held down doesn't run through the moves.
    :undo => if not event.repeat { cursor.undo() }
    :pause => clock.toggle_pause()
    :change_speed => clock.choose_next_speed()
    :help => screen.set_guide(true)
  }
}
