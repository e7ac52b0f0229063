#!/usr/bin/env python3
"""Plays the built program through pipes, a line at a time, knowing only what it prints.

The player keeps its own list of open digressions, and holds the Chair and the Clerk to it.
"""
import os
import random
import re
import signal
import subprocess

PROGRAM = os.environ["PROGRAM"]
LAST_PROMPT = "The Clerk clears her throat"
PROMPT_END = re.compile(r"(Which digression do you close\?|You are on [^:]*: [^.]*\.|Say anyway\.)$")
TRANSITION = re.compile(r"YOU: (?:Which reminds me, Chairman, of|And here I must touch on|"
                        r"Members will now be thinking, as I am, of|Which brings me, unavoidably, to|"
                        r"I should be failing in my duty if I passed over) ([^.]*)\.")


def one_line(text):
    return " ".join(text.split())


def read_until_prompt(game):
    """Returns what was printed up to the next prompt, as one line."""
    text = ""
    while True:
        line = game.stdout.readline()
        assert line, f"the game ended without a prompt: {text}"
        assert len(line.rstrip("\n")) <= 79, f"too wide: {line}"
        text = one_line(f"{text} {line}")
        _, bracket, prompt = text.rpartition("[")
        if LAST_PROMPT in line or (bracket and PROMPT_END.search(prompt)):
            return text


def choose_subject(prompt, rng):
    offered = re.search(r"reminds you of: ([^.]*)\.$", prompt)
    if not offered:
        return None
    ways = offered[1].split(", ")
    way = rng.choice([way for way in ways if not way.endswith("(again)")] or ways)
    return way.split(" (")[0]


def start(*options):
    """Returns the running game, and a function that types a line and returns the reply."""
    game = subprocess.Popen(
        [PROGRAM, *options], stdin=subprocess.PIPE, stdout=subprocess.PIPE, text=True
    )

    def say(line):
        print(line, file=game.stdin, flush=True)
        return read_until_prompt(game)

    return game, say


def transcript(lines, *options):
    """Gives the program all of its input at once, and returns what it printed."""
    command = [PROGRAM, *options]
    return subprocess.run(command, input=lines, capture_output=True, text=True, check=True).stdout


def digress(say, prompt, rng, open_now, opened):
    """Takes a way on, or goes back from a dead end. Updates both lists, and returns the reply."""
    subject = choose_subject(prompt, rng)
    if not subject:
        open_now.pop()
        return say("anyway")

    heard = say(subject)
    assert ("No time passes" in heard) == (subject in opened), heard
    open_now.append(subject)
    opened.append(subject)
    return heard


def play(seed, memory):
    """Plays a game, giving the right answer with probability `memory`. Returns whether it was won."""
    rng = random.Random(seed)
    game, say = start("--seed", str(seed))
    open_now, opened = [], []
    heard = everything = read_until_prompt(game)
    while LAST_PROMPT not in heard:
        assert f"| {len(open_now)} deep |" in heard, heard
        if "ORDER!" in heard:
            assert f"You have {len(open_now)} digression" in heard, heard
        if heard.endswith("close?"):
            due = open_now.pop()
            is_right = rng.random() < memory
            heard = say(due if is_right else "bandstand")
            assert ("CHAIR: Correct." in heard) == is_right, heard
            assert is_right or f"You were on {due}, and I rule" in heard, heard
        else:
            heard = digress(say, heard, rng, open_now, opened)
        everything += heard

    minutes = one_line(game.communicate("\n")[0])
    assert game.returncode == 0
    if open_now:
        listed = f"open, latest first: {', '.join(reversed(open_now))}."
        assert listed in heard and listed in minutes, heard
    assert re.findall(r"passed from .*? to (.*?)[,.]", minutes) == opened, minutes

    spoken = sum(int(count) for count in re.findall(r"\(For (\d+) minutes?,", everything))
    assert spoken == sum(int(count) for count in re.findall(r"\((\d+) min\)", minutes)), minutes
    assert f"The item took {spoken} minutes" in minutes, minutes
    is_won = "THE BANDSTAND IS SAVED." in heard
    assert is_won == (spoken >= 180), heard
    return is_won


def play_rematch(seed):
    """Heads for the pets by following the whispers, and counts its own friends at each division.

    Returns how many divisions were held.
    """
    rng = random.Random(seed)
    game, say = start("--rematch", "--seed", str(seed))
    heard = read_until_prompt(game)
    introduction = transcript("", "--rematch", "--seed", str(seed))
    deal = re.findall(r"^Cllr .{12}(.{17})(.{17})undecided$", introduction, re.MULTILINE)
    deal = [(pet.strip(), sore.strip()) for pet, sore in deal]
    assert len(deal) == 4, heard

    open_now, opened, finished, needs = [], set(), set(), []
    while LAST_PROMPT not in heard:
        pets = [pet for pet, _ in deal if pet not in opened]
        if heard.endswith("close?"):
            line = open_now[-1]
        elif whisper := re.search(r'"Try (.*?) first', heard):
            line = whisper[1]
        elif pets and "too far" not in heard and not any(pet in open_now for pet, _ in deal):
            line = pets[0]
        else:
            line = choose_subject(heard, rng) or "anyway"

        is_closing = heard.endswith("close?") or line == "anyway"
        heard = say(line)
        if is_closing:
            finished.add(open_now.pop())
        for subject in re.findall(TRANSITION, heard):
            assert subject == line or all(subject != sore for _, sore in deal), heard
            open_now.append(subject)
            opened.add(subject)

        friends = sum(pet in finished and sore not in opened for pet, sore in deal)
        assert LAST_PROMPT in heard or f"[{friends} friend" in heard, heard
        for need, have in re.findall(r"you need (\d) friends? and have (\d)", heard):
            needs.append(int(need))
            assert int(have) == friends and not heard.endswith("close?"), heard
        assert ("The ayes have it." in heard) == ("Division!" in heard and friends < needs[-1]), heard

    minutes = game.communicate("\n")[0]
    assert game.returncode == 0 and all(len(row) <= 79 for row in minutes.splitlines())
    assert needs == [1, 2, 3][: len(needs)] and one_line(minutes).count("Needed:") == len(needs)
    return len(needs)


def play_in_lists(seed):
    """Answers each challenge on one line, after a list that's too long, and wins."""
    rng = random.Random(seed)
    game, say = start("--seed", str(seed))
    open_now, opened, answered = [], [], []
    heard = read_until_prompt(game)
    while LAST_PROMPT not in heard:
        if heard.endswith("close?"):
            due = open_now[::-1]
            assert f"only {len(due)} digression" in say(", ".join(due + ["the bandstand"]))
            heard = say(", ".join(due))
            right = heard.count("CHAIR: Correct.")
            assert right == len(due) or "THE BANDSTAND IS SAVED." in heard, heard
            answered += due[:right]
            del open_now[-right:]
        else:
            heard = digress(say, heard, rng, open_now, opened)

    minutes = one_line(game.communicate("\n")[0])
    assert game.returncode == 0 and "THE BANDSTAND IS SAVED." in heard, heard
    assert re.findall(r"correctly disposed of (.*?)[,.]", minutes) == answered, minutes


def survives_huge_input(*options):
    huge = "xyzzy " * 200_000 + "\n" + "um\n" * 20_000 + "friends\n" * 1_000
    assert transcript(huge, *options).count('said "um"') == 20_000


def refuses_to_close_any_number_of_times():
    huge = "close " + "xyzzy\t" * 200_000 + "fog\n" + "close fog\n" * 20_000
    assert transcript(huge).count("9:00 pm  Cllr Ambler tried to close fog.") == 20_001


def hears_a_huge_list():
    too_long = "canal, fog, rain, pigeons\n" * 20_000
    huge = "rain\nfog\ncanal\n" + too_long + "canal, xyzzy, fog, " * 70_000 + "rain\n"
    output = transcript(huge, "--seed", "2")
    assert output.count("You have only 3 digressions open") == 20_000
    assert "[9:18 pm | 162 minutes to go | 0 deep | warnings 0/3]" in output


def hears_a_huge_list_of_titles_and_arrow_keys():
    items = "a) the draining of the ca\x1b[Dnal b) the procession in the great fog\x1bOA "
    huge = "rain\nfog\ncanal\n" + "\x1b[A" * 500_000 + "\n" + items * 30_000 + "d) rainsd\n"
    output = transcript(huge, "--seed", "2")
    assert "[9:18 pm | 162 minutes to go | 0 deep | warnings 0/3]" in output
    assert "Cllr Ambler said" not in output


signal.alarm(120)
for seed in range(20):
    assert play(seed, memory=1), f"a perfect memory lost meeting {seed}"
    assert not play(seed, memory=0), f"no memory at all won meeting {seed}"
    play(seed, memory=0.85)
    play_in_lists(seed)
assert max(play_rematch(seed) for seed in range(30)) == 3
survives_huge_input()
survives_huge_input("--rematch")
refuses_to_close_any_number_of_times()
hears_a_huge_list()
hears_a_huge_list_of_titles_and_arrow_keys()
