// How often players may do what their whole party hears of. Without these limits, anyone could hold
// up a slow reader's prompt.
part of village

// Each seat counts its own rejoins, so that nobody else can use them up. A party counts talk as
// well as its seats do, since anyone can take a new seat between games.
table Quota    | in_ten_seconds: Int | subject: Str {
  party_joins  | 20                  | "coming and going"
  seat_rejoins | 20                  | "coming and going"
  seat_talk    | 5                   | "talk"
  party_talk   | 25                  | "talk"
}

// Counts one more in `recent`, or refuses it if the quota is used up.
fn spend(quota: Quota, edit recent: Window) {
  limit = WindowLimit { n: quota.in_ten_seconds, per: 10s }
  if recent.try_take(limit, Clock.monotonic()) is not :allowed {
    fail Refused { reason: "There's too much {quota.subject}. Try again in a few seconds." }
  }
}
