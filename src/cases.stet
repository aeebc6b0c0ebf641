// What the library is given: one candidate's history, the replies, and the client's settings.
import json { Json }
import ./dates { Cover, Date, End, Period }
import ./names

pub data Case {
  // When the candidate stated the history, which is what "present" refers to.
  stated_on: Date,
  jobs: List<Job>,
  replies: List<Reply> = [],
  company_aliases: List<List<Name>> = [],
  equivalent_titles: List<List<Name>> = [],
  tolerances: Tolerances = Tolerances {},
  screening: Screening? = none,
}
  where screening is none or stated_on is not :year(_), "stated_on needs a month for screening",
    fits_the_calendar(screening, stated_on), "the screening period starts before the year 0"

pub Case is Json

pub type Name = Text where not names.is_blank(it), "can't be blank"

pub data Job {
  employer: Name,
  // The agency that placed the candidate with `employer`, if they name one.
  agency: Name? = none,
  title: Name,
  start: Date,
  end: End,
} where is_in_order(start, end), "ends before it starts"

// What came of one request. An employer that lists several roles gives one Reply for each.
//
// Unless the outcome is `confirmed`, any dates only say which job was asked about.
pub data Reply {
  employer: Name,
  // Where `employer` placed the candidate, if it's an agency.
  client: Name? = none,
  outcome: Outcome,
  title: Text? = none,
  start: Date? = none,
  end: End? = none,
} where is_in_order(start, end), "ends before it starts"

pub table Outcome | is_silence: Bool {
  confirmed       | false
  no_record       | false
  declined        | true
  no_response     | true
}

pub data Tolerances {
  // Dates that are this close are a harmless variation.
  harmless_months: Size = 1,
  // Dates that are further apart than this are a major difference.
  minor_months: Size = 6,
  different_title: TitleGrade = :minor,
  no_record: NoRecordGrade = :major,
  // Whether a job stays unverified until its title is confirmed too.
  requires_title: Bool = false,
  // A title that was held for fewer of a job's months is a difference, if others filled the rest.
  title_months: Allowance = 0,
} where harmless_months <= minor_months, "harmless_months is above minor_months"

pub type TitleGrade = minor | major
pub type NoRecordGrade = unverified | minor | major

// Asks for an account of every month in a period that ends with the month of `stated_on`.
pub data Screening {
  months: PeriodLength,
  // The longest stretch that may be left neither confirmed nor explained.
  allowed_months: Allowance = 1,
  explanations: List<Explanation> = [],
}

pub type PeriodLength = Int where 1 <= it <= 600
pub type Allowance = Int where 0 <= it

// The candidate's own account of some time out of work.
pub data Explanation { reason: Name, start: Date, end: End }
  where is_in_order(start, end), "ends before it starts"

fn fits_the_calendar(screening: Screening?, stated_on: Date) -> Bool {
  asked = screening else return true
  asked.months <= stated_on.months().last + 1
}

fn is_in_order(start: Date?, end: End?) -> Bool {
  (some(first), some(:on(last))) = (start, end) else return true
  first.months().first <= last.months().last
}

// Unknown fields are refused, since a misspelled one would otherwise pass for silence.
pub fn Case.from_json(source: [u8]) -> Case { json.decode_strict<Case>(source) }

pub fn Case.company_groups(self) -> List<List<Text>> { as_texts(@company_aliases) }
pub fn Case.title_groups(self) -> List<List<Text>> { as_texts(@equivalent_titles) }

fn as_texts(groups: [List<Name>]) -> List<List<Text>> {
  claim result.size == groups.size
  claim every at, group in result {
    group.size == groups[at].size and every i, name in group { name == groups[at][i] }
  }

  groups.map(group => group.map(name => "{name}"))
}

pub fn Job.period(self, stated_on: Date) -> Period { Period.new(@start, @end, stated_on) }
pub fn Reply.period(self, stated_on: Date) -> Period { Period.new(@start, @end, stated_on) }

pub fn Job.cover(self, stated_on: Date) -> Cover { Cover.as_of(stated_on, @start, @end) }
pub fn Reply.cover(self, stated_on: Date) -> Cover { Cover.as_of(stated_on, @start, @end) }

// A title that was left blank on a form, or withheld in words such as "N/A", is no title at all.
pub fn Reply.given_title(self) -> Str? {
  title = try @title
  if names.is_blank(title) or names.is_withheld(title) { none } else { title[..] }
}

pub fn Job.company(self) -> Text {
  if @agency is some(agency) { "{@employer} via {agency}" } else { @employer }
}

pub fn Reply.company(self) -> Text {
  if @client is some(client) { "{client} via {@employer}" } else { @employer }
}
