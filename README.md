# Governing bridge load cases

An HTTP service on Postgres that combines imported load results into the worst high and low for
every bridge member. It's being built: so far it has accounts and bridges.
