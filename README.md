# Mixing Rules in Shades

`shades` blends operators' loosely worded mixing advice into stirrer settings. It shows how strongly each rule applied, and finds the conditions that no rule covers.

Build it with `stet build`, which writes tmp/main.

## Get a setting

    $ tmp/main advise examples/paint.rules batch=1240 surface=11 temperature=41
    Settings
      stirring  2.44 rpm (exactly 100/41)

    Rule strengths
      loosen  ██████░░░░  3/5   stirring is a little faster
      calm    ████░░░░░░  2/5   stirring is a little slower
      hold    ████░░░░░░  2/5   stirring is unchanged
      cool    ███░░░░░░░  3/10  stirring is a little slower
      skin    ███░░░░░░░  3/10  skinning is likely
      rescue  ░░░░░░░░░░  0     stirring is much slower

    Readings
      batch        1240 cP  2/5 normal, 3/5 thick
      surface      11 mm    3/5 barely foaming, 2/5 frothy
      temperature  41 °C    3/10 warm

Every input needs a reading within its range. An output that no rule applies to gets `no setting, because no rule applies`.

## Find what no rule covers

    $ tmp/main gaps examples/paint.rules
    No rule applies to stirring in these conditions:
      sample                                    stands for
      batch=1700 surface=22.5 temperature=22.5  batch >= 1400, 20 <= surface <= 25, temperature <= 35

You can pass a sample straight to `advise`, after `--` if an input's name begins with a dash. Samples are taken at and between the corners of the words, so even a gap of a single point is found. The time can multiply with each input that an output depends on: 12 inputs and 150 random rules took a second.

| Exit code | Meaning |
|-|-|
| 0 | Every output has a setting, or there are no gaps |
| 1 | Some output has no setting, or there are gaps |
| 2 | A mistake in the rules, the readings or the command line, or a file that can't be read |
| 3 | The output couldn't be written |

## Write rules

    input batch in cP from 0 to 2000      # A reading. The unit is optional.
      thin: falls from 400 to 800         # Fully true up to 400, and false from 800.
      normal: rises from 400 to 800, falls from 1000 to 1400
      thick: rises from 1000 to 1400

    state flow                            # Links one rule to another.
      sluggish

    output stirring in rpm from -60 to 60
      unchanged: rises from -15 to 0, falls from 0 to 15
      a little faster: rises from 0 to 20, falls from 20 to 40

    rule drag: if batch is thick then flow is sluggish
    rule loosen: if flow is sluggish then stirring is a little faster
    rule hold:
      if (batch is thin or batch is normal) and flow is not sluggish
      then stirring is unchanged

- A rule's strength is the truth of its condition: `and` takes the weaker side, `or` the stronger, and `not` takes it from one. Mixing `and` with `or` needs parentheses.
- A rule can conclude several things, joined by `and`. A state's or an output's word is as true as the strongest rule that concludes it, and other rules can test it, though not in a circle.
- Each word of an output is cut off at its degree. The setting is the balance point of the area that those shapes cover together.

## What's proved and what's tested

**Proved:**
- Every degree of truth is from zero to one, and adding, subtracting, multiplying and comparing fractions is exact.
- A condition's strength follows the meanings above, and each concluded word is as true as its strongest rule. Putting the rules in another order changes no degree and no strength. This starts from rules that have been read, and readings that have been turned into degrees.
- An exact setting lies within its declared range.
- An output whose words are all false gets no setting.

**Checked on every run,** which stops rather than give a wrong answer: that each word is settled before a rule uses it, that reducing a fraction loses nothing, and that an output with a true or partly true word has an area to balance.

**Only tested:**
- Reading rules and readings, refusing mistakes, and the degree that a reading gives a word.
- That the setting is the balance point, by worked examples and against a plain model.
- That the rounded setting stays in range too, and that shuffling the rules changes nothing that's printed.
- That `gaps` lists all the uncovered conditions and no others, against the same model.
