// What a caller gives the library. Records refer to each other by id, and intake.stet checks those.
import time
import ./award { Terms }
import ./money { Money }

pub type Id = Text where not it.is_blank(), "can't be blank"

pub data Case {
  production: Text,
  award: Terms,
  advances: List<Advance>,
  people: List<Person> = [],
  companies: List<Company> = [],
  vendors: List<Id> = [],  // The payees that aren't any person's company.
  shooting_days: List<ShootingDay> = [],
  ledger: List<LedgerLine>,
}

pub data Advance { id: Id, amount: Money }

pub type Role = crew | cast

pub data Person { id: Id, role: Role, resident: Bool }

// A company through which these people are paid, such as an actor's loan-out company.
pub data Company { id: Id, people: List<Id> } where people.size > 0, "a company needs a person"

pub data ShootingDay { date: time.Date, rural: Bool }

pub data LedgerLine {
  id: Id,
  payee: Id,  // A person, a company or a vendor.
  amount: Money,
  local: Bool,
  pay_for: Id? = none,  // Whose pay this is, if the payee doesn't tell us.
}
