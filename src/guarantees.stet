// The rules in NOTES.md, as claims about the functions that the commands call.
//
// Each kind of proof has one place:
// - A claim about one call of a function, or about a type, is on that function or type.
// - A guarantee, which is a `pub proof fn`, is in guarantees/, with the terms that it's stated in.
// - A lemma is only a step toward one of those. It's in proofs/, in the file with the same name as
//   the one that it serves, and needn't be read to know what's proved.
part guarantees/reading, guarantees/clashes, guarantees/removals
part guarantees/order, guarantees/moves, guarantees/spares
part proofs/reading, proofs/clashes, proofs/removals, proofs/order, proofs/moves, proofs/spares

import ./blame { blames, times_blamed }
import ./clash { Clash, Kind, Signal, Term }
import ./frequency { Khz, MicKhz, as_mhz }
import ./move { Move }
import ./plan { Band, Mic, Plan, Rules, Tuning }
import ./plan_file { from_words }
import ./plan_format
import ./retuning { Retuning, follow }
import ./room { is_free, would_be_part_of }
import ./search { clashes_on, is_clash_of }
import ./split_pairs { SplitPair }
import ./stage { Stage }
import ./verdict { Verdict }
