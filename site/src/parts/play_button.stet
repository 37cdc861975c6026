import icons { Icon }

pub view PlayButton(is_playing: Bool, label: Str, on.press) {
  <button class="primary" on.click={on.press()}>
    if is_playing { <Icon name={icons.pause}/> "Pause" } else { <Icon name={icons.play}/> {label} }
  </button>
}
