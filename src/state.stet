// The stored data, and the rules that every change to it has to follow.
import server/saved_state { Tx }
import server/store
import ./access
import ./names { Labels }

pub data Host { token_hash: Text, labels: Labels }

pub data HostIndexes { token: store.Index<Text> }

pub HostIndexes is store.Indexes<Text, Host> {
  fn add_keys(edit self, _name: Text, host: Host) { @token.add_unique(host.token_hash) }
}

// Someone who may be put in charge of applications.
pub data Owner { token_hash: Text }

pub data OwnerIndexes { token: store.Index<Text> }

pub OwnerIndexes is store.Indexes<Text, Owner> {
  fn add_keys(edit self, _name: Text, owner: Owner) { @token.add_unique(owner.token_hash) }
}

// The tables are keyed by name.
pub type State {
  pub hosts: store.Table<Text, Host, store.InMemory, HostIndexes> = store.Table(),
  pub owners: store.Table<Text, Owner, store.InMemory, OwnerIndexes> = store.Table(),
}

pub State is store.Tables

pub const database = saved_state.Database<State>.new()

pub State is saved_state.Stored {
  fn check_caller(self, user: saved_state.AppUser, _now: Moment) {
    access.check_not_revoked(self, user)
  }

  // The routes refuse all of these themselves. This is for the day that one has a bug.
  fn rules(before: State, after: State, edit tx: Tx) {
    State { hosts, owners } = after
    is_admin = tx.role == access.admin_role

    same_labels = hosts.all_changes(before.hosts, (_, was, now) => was?.labels == now?.labels)
    tx.guard_rule(
      "only an administrator enrolls, labels or retires a host",
      is_admin or same_labels,
    )

    same_owners = owners.all_changes(before.owners, (_, was, now) => was == now)
    tx.guard_rule("only an administrator manages owners", is_admin or same_owners)
  }
}
