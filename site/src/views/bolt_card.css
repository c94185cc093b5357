/* The look keeps a list's small lines to one row, and cuts off the rest. */
#readings small { white-space: normal }
