#!/usr/bin/env python3
# Checks that the comparison carries on past a belt that wears out, and shows just what was ridden.
import random

from comparison import change_trial, compare, compare_with_spy, folder, read_panel, sample_rows, variant


def lengths(trial, title):
    return [len(line) for line in read_panel(trial.panels[title])[0]]


def a_belt_is_worn_out_from_the_start():
    trials = compare(variant(2, "third", "setup.belt_wear = 1"))
    assert len(list(folder.iterdir())) == 6
    for trial, today in zip(trials.values(), sample_rows().values(), strict=True):
        assert trial.rows.pop("third") == "belt wore out at 0.00 s"
        assert [len(samples) for samples in trial.samples.values()] == [401, 401, 1, 401, 401, 401, 401, 401]

        del today["16 g rollers"]
        assert trial.rows == today


def the_first_variant_wears_out():
    launch, hill, city = compare(variant(0, "stock", "setup.belt_wear = 0.999996")).values()
    assert launch.rows["stock"] == "belt wore out at 16.56 s" and len(launch.samples["stock"]) == 332
    assert hill.rows["stock"].split()[2] == "10.24" and len(hill.samples["stock"]) == 401
    assert city.rows["stock"] == "belt wore out at 61.66 s" and len(city.samples["stock"]) == 225

    assert lengths(launch, "Lead over stock (m)") == [332] * 8
    assert lengths(launch, "Speed (km/h)") == [332] + [401] * 7
    assert lengths(city, "Fuel over stock (g)") == [225] * 8


# Checks that each row and its samples end where the library's ticks did.
def check_ends(trial, seconds):
    for name, ticks in trial.ticks.items():
        row, samples, last = trial.rows[name], trial.samples[name], ticks[-1]
        assert not any(tick.is_refused for tick in ticks[:-1])
        if last.is_refused:
            assert row == f"belt wore out at {last.seconds:.2f} s", row
        else:
            assert "wore" not in row and last.seconds == seconds, row

        times = [round(seconds * at / 400, 3) for at in range(401)]
        assert [float(sample["seconds"]) for sample in samples] == [t for t in times if t <= last.seconds + 1e-9]

        by_time = {0: 0} | {round(tick.seconds, 3): tick.distance for tick in ticks}
        assert all(sample["meters"] == f"{by_time[float(sample['seconds'])]:.3f}" for sample in samples), name


# Checks that every line is drawn from that trial's samples, and ends with them.
def check_chart(trial):
    def column(name):
        return [[float(sample[name]) for sample in samples] for samples in trial.samples.values()]

    def less(lines, others):
        return [[a - b for a, b in zip(line, other)] for line, other in zip(lines, others)]

    def over_stock(name):
        return less(column(name), [column(name)[0]] * 8)

    trial.check_panel("Speed (km/h)", column("km_per_hour"), 0.001)
    trial.check_panel("Lead over stock (m)", over_stock("meters"), 0.001)
    trial.check_panel("Engine (rpm)", column("engine_rpm"), 0.5)
    trial.check_panel("Ratio", column("ratio"), 0.0001)
    trial.check_panel("Clutch temperature (°C)", column("clutch_celsius"), 0.01)
    trial.check_panel("Belt slip (rpm)", column("belt_slip_rpm"))
    assert lengths(trial, "Clutch slip (rpm)") == [len(samples) for samples in trial.samples.values()]
    if "fuel_grams" in trial.columns:
        trial.check_panel("Target speed (km/h)", column("target_km_per_hour"), 0.001)
        trial.check_panel("Speed over target (km/h)", less(column("km_per_hour"), column("target_km_per_hour")), 0.001)
        trial.check_panel("Fuel (g)", column("fuel_grams"), 0.0001)
        trial.check_panel("Fuel over stock (g)", over_stock("fuel_grams"), 0.0001)


def random_worn_belts_change_only_their_own_rides():
    draw = random.Random(1)
    parts = [
        [
            f"parts.variator.roller_mass = {draw.uniform(0.01, 0.016)}",
            f"parts.variator.hub_radius = {draw.uniform(0.022, 0.026)}",
            f"parts.belt.friction = {draw.uniform(0.15, 0.45)}",
            "setup.tick_seconds = 0.005",
        ]
        for _ in range(8)
    ]

    def with_wears(wears):
        return [variant(i, f"belt {i}", *parts[i], f"setup.belt_wear = {wear}") for i, wear in enumerate(wears)]

    # These belts wear out at once, partway through some of the trials, or not at all.
    drawn = [[draw.choice([0, 1, 1 - draw.uniform(0, 4e-6), 1 - 1e-7]) for _ in range(8)] for _ in range(8)]
    new = compare(*with_wears([0] * 8))
    for wears in [*drawn, [1] + [0] * 7, [0] + [1] * 7, [1] * 8]:
        for (title, trial), seconds in zip(compare_with_spy(*with_wears(wears)).items(), [20, 20, 110]):
            check_ends(trial, seconds)
            check_chart(trial)
            for name, wear in zip(trial.rows, wears, strict=True):
                if wear == 0:
                    assert trial.rows[name] == new[title].rows[name], (wears, title, name)
                    assert trial.samples[name] == new[title].samples[name], (wears, title, name)


def a_belt_that_lasts_to_the_final_tick_finishes():
    worn = variant(0, "stock", "setup.belt_wear = 0.999996")
    last_tick = compare_with_spy(worn)["launch"].ticks["stock"][-1].seconds
    for seconds, is_finished in (last_tick, True), (last_tick + 0.001, False):
        launch = compare(worn, change_trial("launch", f"seconds = {seconds}"))["launch"]
        assert ("wore" not in launch.rows["stock"]) == is_finished
        assert len(launch.samples["stock"]) == (401 if is_finished else 400)


a_belt_is_worn_out_from_the_start()
the_first_variant_wears_out()
random_worn_belts_change_only_their_own_rides()
a_belt_that_lasts_to_the_final_tick_finishes()
