// Runs a command as one change to the store, and returns once that's on disk.
import server/rules
import ./commands
import ./family { Member }
import ./lookup
import ./protocol { Command }
import ./state { database }
import ./terms { Name }

pub fn save(sender: Member, children: Set<Name>, command: Command) {
  damage = lookup.damage_to_answered(sender.name, command)
  claimed_position = lookup.claimed_position(sender.name, command)
  database.change(rules.no_caller(), (state, tx) => {
    if command.is_essential() { tx.allow_when_full() }
    context = commands.Context { sender, now: tx.now, children, damage, claimed_position }
    commands.run(edit state, context, command)
  })
}
