// The package's promises, as laws about calls of its public functions. This module is only here for
// its proofs, and the package's users can't import it.
//
// Each rule in NOTES.md has its laws in one part, in the folder laws/:
//   1. No detail comes back       schedules   never_regains_detail
//   2. Holds                      holds       held_field_is_untouched, plan_spares_held_fields,
//                                             no_grace_adds_nothing
//   3. Neither early nor late     schedules   nothing_goes_early, nothing_goes_before_its_date,
//                                             nothing_lingers, free_field_catches_up
//   4. Late runs                  late_runs   late_run_catches_up
//   5. The next time              schedules   next_time_is_exact
//   6. No copy outlasts a source  copies      copy_goes_when_its_sources_time_is_up,
//                                             reducing_a_source_reduces_its_copies,
//                                             replacing_a_source_never_extends_a_copy,
//                                             no_copy_is_held_without_its_source
//   7. A copy's date              copies      only_limited_detail_ages_a_copy
//   8. Storing                    storing     storing_spares_held_values,
//                                             storing_spares_newer_values
//   9. Reports                    reports     report_tells_all, reporting_changes_nothing
// The rest of rules 7 and 8 is in the claims on `Policy.store` and `Policy.plan_record`.
//
// A law about runs takes `coarsen` as a parameter, so that it's proved for any function without
// effects. A stage is given by its position, so a higher one has less detail, and the highest is
// removal.
//
// Don't name this file proved.stet. With such a file in the project, `stet prove` no longer tries
// the generic functions when it proves ageout.stet, and reports their loops there as not proved.
part laws/schedules, laws/holds, laws/late_runs, laws/copies, laws/storing, laws/reports

import ./fields { Field }
import ./policy { Plan, Policy }
import ./records { Record }

// What `coarsen` fails with.
pub data Failed {}
