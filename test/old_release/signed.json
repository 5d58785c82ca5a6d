{"name":"Signed","created":{"by":"ann","at":"2027-01-08T03:29:46.544206Z"},"signed":{"by":"ann","at":"2027-01-08T03:29:46.547Z"},"setup":{"unit":"mg/L","stock":{"name":"Lead","strength":1000.000000000,"uncertainty_percent":0.200,"volume_ml":100.0000},"pipettes":[{"name":"bulb 10","min_ml":10.0000,"max_ml":10.0000,"tolerance_ml":0.0200},{"name":"bulb 5","min_ml":5.0000,"max_ml":5.0000,"tolerance_ml":0.0150}],"flasks":[{"size_ml":100.0000,"count":6,"tolerance_ml":0.1000}],"targets":[{"strength":1.000000000,"volume_ml":50.0000}],"target_tolerance_percent":1.000,"reading_tolerance_percent":5.000},"coverage_factor":2,"standards":[{"target":1.000000000,"solution":3}],"solutions":[{"solution":0,"standing":"trusted","ancestry":[],"exact_strength":"1000","approximate_strength":1000,"uncertainty_percent":0.2,"left_ml":90.0000,"verdict":"unread"},{"solution":1,"standing":"trusted","made_by":{"solution":1,"source":0,"draws":[{"pipette":"bulb 10","volume_ml":10.0000}],"flask_ml":100.0000,"filled_ml":100.0000},"ancestry":[0],"exact_strength":"100","approximate_strength":100,"uncertainty_percent":0.3265986323710904,"left_ml":85.0000,"verdict":"unread"},{"solution":2,"standing":"trusted","made_by":{"solution":2,"source":1,"draws":[{"pipette":"bulb 10","volume_ml":10.0000}],"flask_ml":100.0000,"filled_ml":100.0000},"ancestry":[1,0],"exact_strength":"10","approximate_strength":10,"uncertainty_percent":0.41633319989322654,"left_ml":90.0000,"verdict":"unread"},{"solution":3,"standing":"trusted","made_by":{"solution":3,"source":2,"draws":[{"pipette":"bulb 10","volume_ml":10.0000}],"flask_ml":100.0000,"filled_ml":100.0000},"ancestry":[2,1,0],"exact_strength":"1","approximate_strength":1,"uncertainty_percent":0.4898979485566356,"left_ml":100.0000,"reading":1.010000000,"verdict":"passed"},{"solution":4,"standing":"trusted","made_by":{"solution":4,"source":1,"draws":[{"pipette":"bulb 5","volume_ml":5.0000}],"flask_ml":100.0000,"filled_ml":100.0000},"ancestry":[1,0],"exact_strength":"5","approximate_strength":5,"uncertainty_percent":0.4898979485566356,"left_ml":75.0000,"verdict":"unread"},{"solution":5,"standing":"trusted","made_by":{"solution":5,"source":4,"draws":[{"pipette":"bulb 10","volume_ml":10.0000},{"pipette":"bulb 10","volume_ml":10.0000},{"pipette":"bulb 5","volume_ml":5.0000}],"flask_ml":100.0000,"filled_ml":100.0000},"ancestry":[4,1,0],"exact_strength":"5/4","approximate_strength":1.25,"uncertainty_percent":0.5406169315390211,"left_ml":100.0000,"verdict":"unread"}]}
