// What's proved of saving and pausing, for every kind of chain. The lemmas are in
// shared_lemmas.stet.

part of proved

// A checkpoint reads back as it was written, in both formats.
pub proof fn checkpoint_reads_back<State: Owned + Copy + Equal + Json + Bytes<bytes.Anywhere>>(
  saved: Checkpoint<State>,
) {
  claim json.try_decode<Checkpoint<State>>(json.encode(saved)) == saved
  claim bytes.try_decode<Checkpoint<State>>(bytes.encode(saved)) == saved
}

// So does a chain of sites' checkpoint.
pub proof fn site_checkpoint_reads_back<Value: Owned + Copy + Equal + Json + Bytes<bytes.Anywhere>>(
  saved: SiteCheckpoint<Value>,
) {
  claim json.try_decode<SiteCheckpoint<Value>>(json.encode(saved)) == saved
  claim bytes.try_decode<SiteCheckpoint<Value>>(bytes.encode(saved)) == saved
}

// What a user may do with an attempt before finishing it.
pub type Action = run(max_steps: Size) | save_and_resume

// Whether an attempt gives what was `drawn`, during these actions and when it's then finished. Each
// kind of chain passes in its public `resume`, so that the law is about the call that users make.
fn pauses_agree<Chain: Resumable>(
  chain: Chain,
  seed: i128,
  take started: Attempt<Chain>,
  actions: [Action],
  drawn: Chain.State?,
  resume: fn(Chain, Chain.Saved) -> Attempt<Chain> fails BadCheckpoint,
) -> Bool fails BadCheckpoint {
  proved require started.is_drawing(chain, seed), can_only_end_in(chain, seed, drawn)
  claim succeeds and result

  var attempt = started
  for action in actions {
    invariant attempt.is_drawing(chain, seed)

    match action {
      :run(max_steps) => if not run_agrees(edit attempt, max_steps, drawn) { return false }
      // This is `is_reachable_depth`, which ordinary code can't call.
      :save_and_resume => if attempt.depth() <= 1 << 60 {
        attempt = resume(chain, attempt.checkpoint())
      }
    }
  }

  finish_agrees(edit attempt, drawn)
}

fn run_agrees<Chain: Resumable>(
  edit attempt: Attempt<Chain>,
  max_steps: Size,
  drawn: Chain.State?,
) -> Bool {
  claim attempt.continues(old attempt)
  claim if (old attempt).is_on_track() and (old attempt).can_only_end_in(drawn) { result }

  found = attempt.run(max_steps) catch _ { return drawn is none }
  sample = found else return true
  prove if (old attempt).is_on_track() { attempt.has_found(sample) }
  drawn == sample
}

fn finish_agrees<Chain: Resumable>(edit attempt: Attempt<Chain>, drawn: Chain.State?) -> Bool {
  claim attempt.continues(old attempt)
  claim if (old attempt).is_on_track() and (old attempt).can_only_end_in(drawn) { result }

  sample = attempt.finish() catch _ { return drawn is none }
  drawn == sample
}
