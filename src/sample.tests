// A small crèche for the tests.
import ./day { Day }
import ./logbook
import ./register

pub const register_text = """
  rooms: Babies, Toddlers, Garden
  ratio under 12 months: 2 per carer
  ratio under 5 years: 3 per carer
  carers: Malar, Devi, Rani
  child born 2026-06-01: Kavin, Nila, Amal
  child born 2024-06-01: Ravi, Sita, Tharu, Uma
  child born 2020-06-01: Vimal
  """

// The date goes last, so that the entries' lines are numbered from 1.
pub fn day_of(entries: Str, creche: Str = register_text) -> Day {
  logbook.rebuild(register.parse(creche), "{entries}\ndate: 2027-01-07")
}

pub fn log_problems(entries: Str) -> List<Text> { problems_in(entries, register_text) }
pub fn register_problems(creche: Str) -> List<Text> { problems_in("", creche) }

// Gives each reason for refusing the day with its line, as in "2: a name is missing".
fn problems_in(entries: Str, creche: Str) -> List<Text> {
  _ = day_of(entries, creche) catch e {
    return e.all.map(problem => "{problem.line else 0}: {problem.message}")
  }

  []
}
