"""What the scripts do with the list of dances. The page has to have been opened with frames.js."""

LINES = "#dances > p, #dances h3"


def until_dances_load(tab):
    """Until the browser gives the dances or refuses to, the list is blank and R does nothing."""
    tab.run(f"untilShown('{LINES}')")


def listed(tab):
    """The list's sentences, and then its dances' names."""
    until_dances_load(tab)
    return tab.run(f"[...document.querySelectorAll('{LINES}')].map(line => line.textContent)")


def record_a_tap(tab, key="f"):
    for each in ["r", key, "r"]:
        tab.press(each)


def button(label):
    """JavaScript for the button that has this aria-label."""
    return f"document.querySelector('[aria-label=\"{label}\"]')"


def play_first_dance(tab):
    tab.run("untilShown('#dances li')")
    tab.run(f"{button('Play Dance 1')}.click()")


def refuse_storage(tab, how):
    """Has the browser refuse in one of the ways in refusals.js, as the page finds at a reload."""
    tab.run(f"sessionStorage.refusal = '{how}'")


def allow_storage(tab):
    tab.run("sessionStorage.clear()")
