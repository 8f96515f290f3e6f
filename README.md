# Turning on a pole lathe

A library for C++ that simulates turning a chair leg on a foot-powered lathe.
