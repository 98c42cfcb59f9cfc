"""What the scripts about sound share. They all use play 1."""
import contextlib, pathlib
from . import chromium

RUN_IT_BACK = "button('Run it back')"
SOUND = "button('Sound')"


@contextlib.contextmanager
def open_tab():
    """In this tab, the page's audio can be asked about through `ears`."""
    with chromium.open_tab() as tab:
        tab.add_to_each_page(pathlib.Path(__file__).with_name("ears.js").read_text())
        yield tab


def win(tab):
    tab.click("button('Look up-left')")
    tab.click("button('Pass up-right')")


def watch_to_the_end(tab):
    """The fanfare is the film's last sound, and begins as the ball drops through the net."""
    tab.wait_until("document.querySelector('.stage:not(.celebrating)')")
    tab.wait_until("document.querySelector('.stage.celebrating')")
    tab.run("(async () => { for (let i = 0; i < 30; i++) await new Promise(requestAnimationFrame) })()")


def listen_afresh(tab):
    tab.run("Object.assign(ears, { tries: [], notes: 0, wasLoud: false })")


def let_the_audio_run(tab, seconds):
    """Waits by the audio's own clock, which may lag on a busy machine."""
    tab.wait_until(f"ears.context.currentTime > {tab.run('ears.context.currentTime') + seconds}")
