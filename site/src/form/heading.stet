import icons { Icon }

// The top of each page of the form, with the way back to the page above it.
pub view Heading(title: Str, subtitle: Str, parent: Str, on.back) {
  <header>
    <button class="ghost small" aria-label="Back to {parent}" on.click={on.back()}>
      <Icon name={icons.arrow_left}/>{parent}
    </button>
    <h2 id="form-title" tabindex="-1">{title}</h2>
    <p class="muted subtitle">{subtitle}</p>
  </header>
}
