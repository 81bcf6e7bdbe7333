# The ratios here are made up. Put in your crèche's own.
rooms: Babies, Toddlers

ratio under 12 months: 3 per carer
ratio under 3 years: 5 per carer
ratio under 6 years: 8 per carer

opens: 06:00
longest feeding visit: 45 minutes

carers: Malar, Devi, Rani

child born 2026-06-14: Kavin, Kayal   # twins
child born 2026-04-02: Nila
child born 2026-02-20: Amal
child born 2025-03-09: Ravi
child born 2024-11-23: Sita
child born 2022-08-30: Tharushi
