expect [0, 999, 1000, 1250, 9949, 9950, 1_234_500].map(liters => amount_text(liters, :water))
  == ["0 m³", "999 L", "1.0 m³", "1.3 m³", "9.9 m³", "10 m³", "1,235 m³"]

expect amount_text(-25_200, :soil) == "−25 kg" and amount_text(7, :soil) == "7 g"

expect change_text(200, 150) == "↓ 25.0%" and change_text(3, 5) == "↑ 66.7%"
expect change_text(0, 0) == "as at the start" and change_text(0, 1) == "new"
expect change_text(10_000, 9999) == "↓ <0.1%"

expect share_text(1, 3) == "33.3%"
expect area_text(1) == "0.04 ha" and area_text(2400) == "96.00 ha"
expect cells_text(1) == "1 cell, 0.04 ha" and cells_text(2400) == "2,400 cells, 96.00 ha"
