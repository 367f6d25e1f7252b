# Fewer Taps to Bananas

An HTTP service on Postgres. It measures the routes through a self-checkout's produce menus against
real sales, and proposes the shortcuts that save shoppers the most taps.
