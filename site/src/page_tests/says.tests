// The sentences that several tests look for. They're typed out here, and not taken from the page's
// own code, so that a slip there fails a test.

// The status line while spinning.
pub const no_worm = "Set out a few twigs or the corner of a box, and put a silkworm there."
pub const stranded = "It has nothing within reach to tie to, or no room to work."
pub const rigging = "Tying a scaffold to what it can reach."
pub const closing_oval = "Swinging in figure eights, toward the thinnest part of the wall."
pub const laying_sheet = "These supports won't hold an oval, so it's laying a flat sheet."
pub const finished_oval = "The cocoon is finished, and it's all one thread."
pub const finished_sheet = "The sheet is finished, and it's all one thread."

// The status line while reeling.
pub const scaffold_to_waste = "The scaffold is going to waste."
pub const silk_to_reel = "Silk is going to the reel."
pub const fork_reeled = "Reeled 541.2 m in 3 lengths."
pub const cell_reeled = "Reeled 429.1 m in 1 length."
pub const cell_reeled_after_fork = "{cell_reeled} That's 112.1 m less than the last cocoon."

// Hints and tips.
pub const oval_here = "Here it would spin an oval."
pub const sheet_here = "Here it could only spin a flat sheet."
pub const nothing_here = "Here it couldn't begin."
pub const no_reeling_a_sheet = "A sheet can't be reeled."
pub const evenness_tip = "The thinnest patch of the wall, compared with the average"
