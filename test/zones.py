"""Large zones, which are written straight to the database, for the scripts beside this file."""
from harness import run_sql

PADDING = ".".join(["x" * 63] * 3)


def long_name(n):
    """Returns a name of the greatest length that's allowed."""
    return f"{PADDING}.n{n:060}"


def long_name_in_sql(number):
    """Returns SQL for the `long_name` of an expression."""
    return f"'{PADDING}.n' || lpad(({number})::text, 60, '0')"


def add_longest_targets(count, machine_id="null"):
    """Spreads targets 1 to `count` over the services `long_name(0)` to `long_name(9)`.

    Their hosts are hard to compress. `machine_id` is SQL for the owner of target `n`.
    """
    run_sql(f"""
        insert into target
        select {long_name_in_sql("n % 10")}, '{PADDING}.n' || md5(n::text) || left(md5((-n)::text), 28),
            65535, 65535, 65535, {machine_id}
        from generate_series(1, {count}) n""")


def add_short_targets(count):
    """Spreads targets that no machine owns over ten services."""
    run_sql(f"""
        insert into target (service, host, port, priority, weight)
        select 'fixed-' || n % 10, 'h' || n, 80, 0, 1 from generate_series(1, {count}) n""")
