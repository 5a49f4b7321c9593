import icons { Icon }
import ../rules/verdict { Verdict }

pub view VerdictNote(verdict: Verdict, children: view(), ...div) {
  <div class="verdict" class.missed={not verdict.lands} ...>
    <Icon name={if verdict.lands { icons.circle_check } else { icons.triangle_alert }}/>
    <div>
      <strong>{verdict.headline}</strong>
      <p>{verdict.detail}</p>
      children()
    </div>
  </div>
}
