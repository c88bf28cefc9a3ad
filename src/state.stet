// What the server saves. Rows are held in memory, and each change is synced to a log on disk before
// the reply is sent. rules.stet has the rules that every change has to follow, and records.stet
// is the way to a building's own rows.
part records
part rules
part proofs/records

import time
import server/members
import server/private_rows { Private, Reader }
import server/saved_state
import server/store
import ../share/chennai
import ../share/limits { Volume }
import ../share/tankers { Answer, OpenProposal, Terms }
import ./access { Permit }
import ./forecast
import ./roles { Role }
import ./schedule { Tank }
import ./usage { Delivery, History, Litres, Reading }

// A form shows the message that follows each `where`.
pub type UserName = Text
  where not it.is_blank() and it.char_count() <= 100, "Enter a name of up to 100 characters."

pub type PlaceName = Text
  where not it.is_blank() and it.char_count() <= 80, "Enter a name of up to 80 characters."

pub type Address = Text
  where not it.is_blank() and it.char_count() <= 300, "Enter an address of up to 300 characters."

pub type Phone = Text
  where it.size <= 20 and it.bytes.count(c => c.is_digit()) >= 8,
    "Enter one phone number, such as 98400 12345."

// What a caretaker says about their building. `tank` and `load` are in litres.
pub data Details {
  name: PlaceName,
  area: PlaceName,
  address: Address,
  phone: Phone,
  tank: Volume,
  load: Volume,
} where load <= tank, "A full load has to fit in the empty tank. Choose a smaller load."

// A paused building wants no tankers for now, as in the monsoon.
pub data Building { details: Details, is_paused: Bool = false }

pub data BuildingIndexes { caretaker: store.Index<Text> }

pub BuildingIndexes is store.Indexes<Text, Private<Building>> {
  fn add_keys(edit self, _id: Text, stored: Private<Building>) { @caretaker.add(stored.owner) }
}

// A reading or a delivery. Its building and its time are its key. `was_dry` is the dispatcher's
// tick on a delivery, which says that the tanker found the tank dry.
pub data Entry { litres: Litres, author_id: Text, was_dry: Bool = false }

type Entries = store.Table<(Text, Moment), Entry>

// A proposal is open until `delivered_at` has the time of the delivery that closed it. If
// `was_confirmed`, its day had been confirmed when it was proposed again. share/tankers.stet lists
// the other forms that a tanker takes.
pub data Proposal {
  terms: Terms,
  answer: Answer = :awaited,
  delivered_at: Moment? = none,
  was_confirmed: Bool = false,
}

pub fn Proposal.with_id(self, id: Str) -> OpenProposal {
  OpenProposal { id, terms: @terms, answer: @answer }
}

// Whether the caretaker's last word on its day was yes.
pub fn Proposal.is_expected(self) -> Bool {
  @answer is :confirmed or (@answer is :awaited and @was_confirmed)
}

pub data ProposalIndexes { open: store.Index<Text>, closed_by: store.Index<(Text, Moment)> }

pub ProposalIndexes is store.Indexes<(Text, Text), Proposal> {
  fn add_keys(edit self, key: (Text, Text), proposal: Proposal) {
    match proposal.delivered_at {
      some(at) => @closed_by.add_unique((key.0, at))
      none => @open.add(key.0)
    }
  }
}

pub type State {
  // By user id. Show these to others, and not email addresses.
  pub names: store.Table<Text, UserName> = store.Table(),

  // By id. A building's owner is its caretaker, and only access.stet can look inside one.
  pub buildings: store.Table<Text, Private<Building>, store.InMemory, BuildingIndexes> =
    store.Table(),

  readings: Entries = store.Table(),
  deliveries: Entries = store.Table(),

  // By the building's id and the tanker's. A closed one is kept, in case its delivery is removed.
  proposals: store.Table<(Text, Text), Proposal, store.InMemory, ProposalIndexes> = store.Table(),
}

pub State is store.Tables { proposals as store.key_version(2, by: with_tanker_id) }

// A building once had a single proposal. That takes the building's id as its own, since any mail
// that's waiting to announce it is filed under that.
fn with_tanker_id(building_id: Text) -> (Text, Text)? { (building_id, building_id) }

pub const database = saved_state.Database<State>.new()

// Users sign in with an email address that they've shown is theirs. Their session is in a cookie.
pub const store_options: saved_state.Options = saved_state.Options {
  members: members.Options {
    token_transport: :cookie,
    names: :confirmed_emails,
    // This lets one admin remove another who has left.
    top_role: Role.admin.rank(),
  },
}
