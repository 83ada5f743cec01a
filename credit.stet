// Estimates each contributor's share of a joint result, by adding the contributors in random orders
// and averaging what each one adds on joining.

pub module

import ./src/roster

pub type Member = roster.Member
pub type Roster = roster.Roster
pub type Team = roster.Team
pub type DuplicateName = roster.DuplicateName
