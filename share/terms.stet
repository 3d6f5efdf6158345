// The values that the server saves and the page's forms read. A form shows the message that follows
// each `where`.

pub type Title = Text
  where not it.is_blank() and it.char_count() <= 160, "Ask a question of up to 160 characters."

pub type Criteria = Text where it.char_count() <= 1_000, "Keep this to 1,000 characters."

// What a question asks. `criteria` says what counts as a yes.
pub data Wording { title: Title, criteria: Criteria }

pub type Percent = Int where 0 <= it <= 100, "Enter a whole number from 0 to 100."

pub type PostText = Text
  where not it.is_blank() and it.char_count() <= 4_000, "Make your case in up to 4,000 characters."

// What a lead records. A question is called off if it can't be judged, and then nothing is scored.
pub table Outcome | label: Str         | truth: Percent? {
  yes             | "It happened"      | 100
  no              | "It didn't happen" | 0
  called_off      | "Called off"       | none
}

pub type Observation = Text where it.char_count() <= 500, "Keep this to 500 characters."

// Where a question has got to. It's `waiting` from its cutoff until an outcome is recorded.
pub type Phase = open | waiting | settled(Outcome)

// How far back the standings look.
pub table Period | label: Str  | length: Duration? {
  month          | "30 days"   | 24h * 30
  year           | "12 months" | 24h * 365
  all_time       | "All time"  | none
}

// The limits count characters, and not bytes.
expect Title.of("é".repeat(160)) is not none and Title.of("e".repeat(161)) is none
expect Criteria.of("é".repeat(1_000)) is not none and Criteria.of("e".repeat(1_001)) is none
expect PostText.of("é".repeat(4_000)) is not none and PostText.of("e".repeat(4_001)) is none
expect Observation.of("é".repeat(500)) is not none and Observation.of("e".repeat(501)) is none
expect Title.of(" ") is none and PostText.of(" ") is none
expect [-1, 0, 100, 101].map(it => Percent.of(it) is not none) == [false, true, true, false]
