// What a caller gives the library. Records refer to each other by id, and intake.stet checks those.
import json { Json }
import time
import ./award { Terms }
import ./money { Money }

pub type Id = Text where not it.is_blank(), "can't be blank"

pub data Case {
  production: Text,
  award: Terms,
  advances: List<Advance>,
  people: List<Person> = [],
  companies: List<Company> = [],
  vendors: List<Id> = [],  // The payees that aren't any person's company.
  shooting_days: List<ShootingDay> = [],
  ledger: List<LedgerLine>,
  findings: List<Finding>,
  appeal: Appeal? = none,
}

pub Case is Json

pub data Advance { id: Id, amount: Money }

pub type Role = crew | cast

pub data Person { id: Id, role: Role, resident: Bool }

// A company through which these people are paid, such as an actor's loan-out company.
pub data Company { id: Id, people: List<Id> } where people.size > 0, "a company needs a person"

pub data ShootingDay { date: time.Date, rural: Bool }

pub data LedgerLine {
  id: Id,
  payee: Id,      // A person, a company or a vendor.
  amount: Money,  // What was first paid.
  local: Bool,
  pay_for: Id? = none,  // Whose pay this is, if the payee doesn't tell us.
  refunded: Money = 0,  // How much of the amount came back.

  // How far into the amount the refund starts. It's needed when only some of the line came back and
  // a finding names a part of it, to tell whether they mean the same cents.
  refunded_from: Money? = none,
}

// A disputed finding counts like any other until it's reversed.
pub data Finding { id: Id, effect: Effect, disputed: Bool = false, reason: Text = "" }

pub type Effect =
  | disallow_cost(Id)    // All of one ledger line.
  | disallow_part(Part)  // Some of one ledger line.
  | disallow_payee(Id)   // Every ledger line that has this payee.
  | owned_by(Ownership)  // A vendor is really a person's company, so it comes under their cap.
  | pay_of(Attribution)  // A ledger line is this person's pay, whatever else says whose it is.
  | not_pay(Id)          // A ledger line is nobody's pay, whatever else says whose it is.
  | role_of(Assignment)  // A person has this role, and not the listed one.
  | not_resident(Id)
  | not_rural(time.Date)

// `from` says how far into the cost the part starts. It's needed when several findings name parts
// of one cost, or only some of it came back, to tell whether they mean the same cents.
pub data Part { cost: Id, amount: Money, from: Money? = none }

pub data Ownership { vendor: Id, person: Id }

pub data Attribution { cost: Id, person: Id }

pub data Assignment { person: Id, role: Role }

// What the production could argue, and what it can spend on that. No budget means no limit.
pub data Appeal { budget: Money? = none, grounds: List<Ground> = [] }

// One argument. Winning it reverses all of its findings. This type lets those be missing or blank,
// so that grounds.stet can name the ground when it refuses them.
pub data Ground { id: Id, findings: List<Text> = [], fee: Money = 0 }
