// Weeks for the scripts to share.

// This is `going_anyway` in site/src/sample_weeks.tests.
const goingAnyway = [
  "hands_fine", "boats_need_me", "in_love", "tremor", "not_good_enough", "closing", "tablets",
  "engaged", "reprieve", "minister_gone", "good_wage", "bia_wrong", "see_the_world", "lobo_jilted",
];

// The save after this many errands. After all fourteen, her letter is showing.
export function weekAfter(errands) {
  return { town: ["atlas"], asked: goingAnyway.slice(0, errands) };
}
