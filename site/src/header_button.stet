// One of the buttons that follow the rounds along the top. A phone may only have room for `short`.
pub view HeaderButton(
  label: Str,
  short: Str,
  is_current: Bool = false,
  on.click,
  children: view(),
) {
  <button class="plain pill" class.current={is_current} aria-label={label} on.click={on.click()}>
    children()
    <span class="long">{label}</span>
    <span class="short">{short}</span>
  </button>
}
