import icons { Icon }
import ../rules/report { Report }

pub view VerdictNote(report: Report, is_compact: Bool = false, children: view(), ...div) {
  <div class="verdict" class.compact={is_compact} class.missed={not report.is_right()} ...>
    <Icon name={if report.is_right() { icons.circle_check } else { icons.triangle_alert }}/>
    <div>
      if not report.mistakes.is_empty() {
        <ul aria-label="Mistakes in the closing">
          for mistake in report.mistakes {
            <li><b>"{mistake.field.label}:"</b> " {mistake.message}"</li>
          }
        </ul>
      }
      if report.verdict is some(verdict) {
        <strong>{verdict.headline}</strong> " "
        <p>{verdict.detail}</p>
      }
      children()
    </div>
  </div>
}
