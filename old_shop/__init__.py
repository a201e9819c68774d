"""The shop's older programs. They know nothing of the command that calls them."""
