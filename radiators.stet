// Balances the radiator valves of a heating system. These are the functions that C calls.
