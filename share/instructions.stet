// What an agent is told about the key.
import ./clock { Minute }

// Whom the key comes from or goes to. An agent with two viewings in a row keeps it. Two colleagues
// can have the same name.
pub type Party = office | same_agent | colleague(id: Text, name: Text)

// `phone` is the colleague's, if they've given one.
pub data Step { at: Minute, party: Party, phone: Text = "" }

// One trip to several homes. All their keys leave the office together, and come back together.
pub data Round { id: Text, leaves: Minute, back: Minute }

pub data Instructions {
  start: Minute,
  end: Minute,
  is_key_duty: Bool,
  collect: Step,
  give: Step,
  round: Round?,
}

// Who is still expected, but has a disabled account: the viewing's agent, the colleague they get
// the key from, or the one they give it to. It's not in Instructions, which a flag compares.
pub data Absences { agent: Bool = false, giver: Bool = false, taker: Bool = false }
