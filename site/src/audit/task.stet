// The task, with the badge and the ticket that it's done from.
import icons { Icon }
import ../rules/papers

pub view TaskCard(is_sent: Bool) {
  <section class="task" aria-labelledby="task-title">
    <h2 id="task-title">"Your task"</h2>
    <p>
      "You're {papers.claimant}. Claim for this ticket as travel, attach the receipt and send the claim."
    </p>
    <div class="papers">
      <div class="paper staff-badge">
        <Icon name={icons.circle_user_round}/>
        <p><strong>{papers.claimant}</strong> <span>"Staff no. LF-{papers.badge_digits}"</span></p>
      </div>
      <div class="paper ticket">
        <p class="band"><Icon name={icons.train_front}/> "Northmoor Rail"</p>
        <p>
          <span>"York to Durham, return"</span>
          <span>{papers.ticket_date}</span>
          <strong class="total">"£{papers.ticket_total}"</strong>
        </p>
      </div>
    </div>
    <div role="status">
      if is_sent {
        <p class="alert success">
          "The claim is sent. Go on testing, or take the way out to see your debrief."
        </p>
      } else {
        <p class="muted">"Make mistakes on purpose. A good form tells you what went wrong."</p>
      }
    </div>
    <p class="muted">"Stuck, or finished? " <kbd>"Esc"</kbd> " is your way out, even in a trap."</p>
  </section>
}
