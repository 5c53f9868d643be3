import ../rules/speech { Announcement }

// Shows an announcement large, with its name, role and state marked.
pub view Caption(heard: Announcement) {
  <p class="caption">
    <span class="sr-only spoken">{heard.text()}</span>
    if not heard.name.is_empty() {
      <span class="piece name" aria-hidden="true">{heard.name}</span>
    }
    <span class="piece role" aria-hidden="true">{heard.role}</span>
    if not heard.state.is_empty() {
      <span class="piece state" aria-hidden="true">{heard.state}</span>
    }
  </p>
}
