import icons { Icon }
import ../rules/findings { Findings }
import ../rules/spikes { Spike }
import ../rules/verdict { Verdict }
import ../rules/wording

// The verdict on some amounts, followed by each spike and its cause.
pub view VerdictCard(
  findings: Findings,
  after_cause: view(Spike),
  beside_spike: view(Spike),
  children: view(),
) {
  <div class="sheet verdict {findings.verdict.name}">
    <div class="summary" role="status">
      <Sign verdict={findings.verdict}/>
      <h3>{wording.headline(findings.verdict)}</h3>
      <p class="advice">{wording.advice(findings.verdict)}</p>
    </div>
    for spike in findings.spikes {
      <div class="spike digit-{spike.digit}">
        <span class="numeral" aria-hidden="true">"{spike.digit}"</span>
        <strong>{wording.spike_title(spike)}</strong>
        <div class="cause">
          <p>{wording.spike_cause(spike)} after_cause(spike)</p>
          beside_spike(spike)
        </div>
      </div>
    }
    if findings.verdict is :differs and findings.spikes.is_empty() {
      <p class="muted">"No one digit comes first far too often, so there's no spike to trace."</p>
    }
    children()
  </div>
}

view Sign(verdict: Verdict) {
  <span class="sign">
    match verdict {
      :too_few | :too_narrow => <Icon name={icons.circle_dashed}/>
      :follows | :within_chance => <Icon name={icons.equal_approximately}/>
      :differs => <Icon name={icons.search}/>
    }
  </span>
}
