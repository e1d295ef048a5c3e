// Why a move leaves most of a stage's failed searches as they were.
part of stage

proof fn a_move_makes_room_only_for_those_it_meets(
  before: Plan,
  move: Move,
  after: Plan,
  mic: Mic,
  khz: MicKhz,
) {
  require before.mics.has(move.mic), move.leads(before, after)
  require not before.rules.can_meet(mic, move.mic)
  claim if is_free(after, mic, khz) { is_free(before, mic, khz) }

  spec moved = Mic { ..mic, khz }
  prove every clash: Clash {
    if room.would_be_part_of(before, moved, clash) { room.would_be_part_of(after, moved, clash) }
  }
}
