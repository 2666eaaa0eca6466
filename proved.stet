// The package's laws, which say why a sample or a path is exact, and that pausing or saving an
// attempt changes nothing. They're checked with any update and any order, for the types of state in
// proofs/states.stet.
//
// In proofs/, each kind of chain has a file of laws, with a file of their lemmas beside it:
//
//     Kind of chain   Laws                Lemmas                What its user promises
//     listed          listed_laws.stet    listed_lemmas.stet    is_complete, in listed.stet
//     ordered         ordered_laws.stet   ordered_lemmas.stet   is_monotone, in ordered_terms.stet
//     of sites        site_laws.stet      site_lemmas.stet      keeps_to_values, in sites.stet
//     any             shared_laws.stet    shared_lemmas.stet
//
// The laws' other terms are defined in past.stet and site_past.stet.

part proofs/listed_laws, proofs/ordered_laws, proofs/shared_laws, proofs/site_laws, proofs/states

import bytes { Bytes }
import json { Json }
import random { Rng }
import ./attempt { Attempt }
import ./checkpoint { BadCheckpoint, Checkpoint, SiteCheckpoint }
import ./listed { ListedChain, complete_list_keeps_promise, is_complete, stays_listed }
import ./ordered {
  OrderedChain, is_monotone, monotone_update_keeps_promise, stays_in_order, stays_within,
}
import ./past {
  all_are_in, can_only_end_in, ends_in_breach, ends_in_sample, follows, is_covered, is_outcome,
  leads_to_sample, outcome_is_unique, passes_through, path_is_exact, replayed,
}
import ./perfectsample { each_at_most }
import ./resumable { Resumable }
import ./sites {
  SiteChain, keeps_to_values, site_update_keeps_promise, sites_settle_once, stays_possible,
}
