// The reports on the closing lines that end in one row.
import icons { Icon }
import ../library
import ../player
import ../rules/problem { Span }
import ../rules/report { LineReport }
import ./notation_panel
import ./verdict_note { VerdictNote }
import ./workbench

pub view LineReports(row: Int) {
  live reports = library.line_reports.filter(it => it.row == row)

  for index, line_report in @reports key index {
    LineReport { span, start, report, .. } = line_report
    <VerdictNote
      report={report}
      is_compact={true}
      role="group"
      aria-label="Closing on line {span.line}"
    >
      <span class="actions">
        if start is some(time) {
          <button class="small" on.click={player.play_from_top_of_cycle(time)}>
            <Icon name={icons.play}/>"Hear it"
          </button>
        }
        <button class="small" on.click={go_to(span)}>
          <Icon name={icons.pencil}/>"Go to line {span.line}"
        </button>
      </span>
    </VerdictNote>
  }
}

fn go_to(span: Span) {
  workbench.show_notation()
  notation_panel.go_to(span)
}
