// The deed that's being worked on, and all that follows from it.
import ./checking/review { review_deed }
import ./deed/references { anchors_of }
import ./deed/sample { sample_deed }
import ./layout/pages { paginate }
import ./layout/rows { blocks_of, indent_for, set_row }

pub var deed = sample_deed()

pub live checked = review_deed(@deed)
pub live anchors = anchors_of(@deed)
live indent = indent_for(@checked.map(clause => clause.number))
pub live rows = @checked.map(clause => set_row(clause, @anchors, @indent))
pub live sheets = paginate(blocks_of(@rows))
