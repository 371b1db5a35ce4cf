# The tester that wrote export.txt.
[bench-1]
time = Run Time (h)
time_unit = h
current = I/mA
current_unit = mA
voltage = Ewe/V
voltage_unit = V
separator = tab
extension = txt

# Those whose exports make_load.py writes.
[hours]
time = h
time_unit = h
current = mA
current_unit = mA
voltage = V
voltage_unit = V
separator = tab

[minutes]
time = min
time_unit = min
current = uA
current_unit = uA
voltage = mV
voltage_unit = mV
separator = semicolon
decimal = comma
charge = negative

[clock]
time = clock
time_unit = clock
current = uA
current_unit = uA
voltage = mV
voltage_unit = mV
separator = semicolon
decimal = comma
charge = negative
