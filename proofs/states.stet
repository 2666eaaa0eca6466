// Stet proves generic code for each type that it's used with. So this uses all of the package, with
// an unknown update and order, on each kind of state that users are likely to have.

part of proved

pub data Inputs<State: Owned + Copy + Key> {
  states: List<State>,
  bottom: State,
  top: State,
  is_at_most: fn(State, State) -> Bool,
  update: fn(State, edit Rng) -> State,
  neighbors: List<List<Int>>,
  site_update: fn(Int, List<State>, edit Rng) -> State,
  seed: i128,
  length: Size,
  actions: List<Action>,
  saved: Checkpoint<State>,
  saved_sites: SiteCheckpoint<State>,
}

fn follow_laws<State: Owned + Copy + Key + Json + Bytes<bytes.Anywhere>>(inputs: Inputs<State>) {
  // This is only cited to have it proved for State.
  proof checkpoint_reads_back(inputs.saved)

  // So is this.
  proof site_checkpoint_reads_back(inputs.saved_sites)

  {
    listed = ListedChain(inputs.states, inputs.update)
    _ = listed_pauses_agree(listed, inputs.seed, inputs.actions)
    _ = listed_path(listed, inputs.seed, inputs.length)
    ordered = OrderedChain(inputs.bottom, inputs.top, inputs.is_at_most, inputs.update)
    _ = ordered_pauses_agree(ordered, inputs.seed, inputs.actions)
    _ = ordered_path(ordered, inputs.seed, inputs.length)
    sites = SiteChain(inputs.states, inputs.neighbors, inputs.site_update)
    _ = site_pauses_agree(sites, inputs.seed, inputs.actions)
    _ = site_path(sites, inputs.seed, inputs.length)
  } catch _ {}
}

fn follow_lattice_laws<T: Owned + Copy + Key + Json + Bytes<bytes.Anywhere> + Ordered>(
  inputs: Inputs<List<T>>,
) {
  follow_laws(inputs)

  // This is only cited to have it proved for T.
  proof lattices_are_ordered(inputs.bottom, inputs.bottom, inputs.top)
}

pub type Weather = sun | cloud | rain
pub data Shop { waiting: Int, is_open: Bool }

pub fn for_numbers(inputs: Inputs<Int>) { follow_laws(inputs) }
pub fn for_named_states(inputs: Inputs<Weather>) { follow_laws(inputs) }
pub fn for_texts(inputs: Inputs<Text>) { follow_laws(inputs) }
pub fn for_records(inputs: Inputs<Shop>) { follow_laws(inputs) }
pub fn for_lists_of_bytes(inputs: Inputs<List<u8>>) { follow_lattice_laws(inputs) }
pub fn for_lists_of_numbers(inputs: Inputs<List<Int>>) { follow_lattice_laws(inputs) }
