{"name":"Eventful \"B\"","created":{"by":"ann","at":"2027-01-08T03:29:46.550186Z"},"signed":{"by":"ann","at":"2027-01-08T03:29:46.557Z"},"setup":{"unit":"µg/L","stock":{"name":"Lead","strength":1000.000000000,"uncertainty_percent":0.200,"volume_ml":250.0000},"pipettes":[{"name":"bulb 10","min_ml":10.0000,"max_ml":10.0000,"tolerance_ml":0.0200},{"name":"bulb 5","min_ml":5.0000,"max_ml":5.0000,"tolerance_ml":0.0150},{"name":"P1000","min_ml":0.1000,"max_ml":1.0000,"step_ml":0.0020,"tolerance_ml":0.0080}],"flasks":[{"size_ml":100.0000,"count":9,"tolerance_ml":0.1000},{"size_ml":50.0000,"count":3,"tolerance_ml":0.0600}],"targets":[{"strength":100.000000000,"volume_ml":50.0000},{"strength":1000.000000000,"volume_ml":50.0000},{"strength":10.000000000,"volume_ml":50.0000}],"target_tolerance_percent":1.000,"reading_tolerance_percent":5.000},"coverage_factor":2,"standards":[{"target":100.000000000,"solution":1},{"target":1000.000000000,"solution":0},{"target":10.000000000,"solution":3}],"solutions":[{"solution":0,"standing":"trusted","ancestry":[],"exact_strength":"1000","approximate_strength":1000,"uncertainty_percent":0.2,"left_ml":199.8630,"reading":1050.000000000,"verdict":"passed"},{"solution":1,"standing":"trusted","made_by":{"solution":1,"source":0,"draws":[{"pipette":"bulb 10","volume_ml":10.0000},{"pipette":"P1000","volume_ml":0.1370}],"flask_ml":100.0000,"filled_ml":100.6000},"ancestry":[0],"exact_strength":"50685/503","approximate_strength":100.76540755467197,"uncertainty_percent":0.8635792162374164,"left_ml":50.0000,"reading":100.000000000,"verdict":"passed"},{"solution":2,"standing":"trusted","made_by":{"solution":2,"source":1,"draws":[{"pipette":"bulb 5","volume_ml":5.0000}],"flask_ml":50.0000,"filled_ml":49.9000},"ancestry":[1,0],"exact_strength":"2534250/250997","approximate_strength":10.096734223915027,"uncertainty_percent":1.001424072091296,"left_ml":49.9000,"reading":10.100000000,"verdict":"passed"},{"solution":3,"standing":"trusted","made_by":{"solution":3,"source":1,"draws":[{"pipette":"bulb 10","volume_ml":10.0000}],"flask_ml":100.0000,"filled_ml":100.0000},"ancestry":[1,0],"exact_strength":"10137/1006","approximate_strength":10.076540755467196,"uncertainty_percent":0.9013521672375883,"left_ml":100.0000,"reading":10.580000000,"verdict":"passed"},{"solution":4,"standing":"in_doubt","made_by":{"solution":4,"source":0,"draws":[{"pipette":"bulb 10","volume_ml":10.0000},{"pipette":"bulb 10","volume_ml":10.0000}],"flask_ml":100.0000,"filled_ml":100.0000},"ancestry":[0],"exact_strength":"200","approximate_strength":200,"uncertainty_percent":0.3265986323710904,"left_ml":84.8630,"verdict":"unread"},{"solution":5,"standing":"in_doubt","made_by":{"solution":5,"source":4,"draws":[{"pipette":"bulb 5","volume_ml":5.0000},{"pipette":"P1000","volume_ml":0.1370}],"flask_ml":100.0000,"filled_ml":100.0000},"ancestry":[4,0],"exact_strength":"5137/500","approximate_strength":10.274,"uncertainty_percent":0.5157729306887779,"left_ml":0.0000,"reading":-0.500000000,"verdict":"failed"},{"solution":6,"standing":"in_doubt","made_by":{"solution":6,"source":4,"draws":[{"pipette":"bulb 10","volume_ml":10.0000}],"flask_ml":100.0000,"filled_ml":100.0000},"ancestry":[4,0],"exact_strength":"20","approximate_strength":20,"uncertainty_percent":0.41633319989322654,"left_ml":100.0000,"reading":21.000000001,"verdict":"failed"},{"solution":7,"standing":"rejected","made_by":{"solution":7,"source":0,"draws":[{"pipette":"bulb 5","volume_ml":5.0000}],"flask_ml":50.0000,"filled_ml":50.9000},"ancestry":[0],"exact_strength":"50000/509","approximate_strength":98.23182711198429,"uncertainty_percent":2.214253426761623,"left_ml":45.9000,"verdict":"unread"},{"solution":8,"standing":"rejected","made_by":{"solution":8,"source":7,"draws":[{"pipette":"bulb 5","volume_ml":5.0000}],"flask_ml":100.0000,"filled_ml":100.0000},"ancestry":[7,0],"exact_strength":"2500/509","approximate_strength":4.911591355599215,"uncertainty_percent":2.244159435347436,"left_ml":100.0000,"verdict":"unread"},{"solution":9,"standing":"in_doubt","made_by":{"solution":9,"source":0,"draws":[{"pipette":"bulb 5","volume_ml":5.0000}],"flask_ml":100.0000,"filled_ml":100.0000},"ancestry":[0],"exact_strength":"50","approximate_strength":50,"uncertainty_percent":0.41633319989322654,"left_ml":90.0000,"reading":60.000000000,"verdict":"failed"},{"solution":10,"standing":"in_doubt","made_by":{"solution":10,"source":9,"draws":[{"pipette":"bulb 10","volume_ml":10.0000}],"flask_ml":100.0000,"filled_ml":100.0000},"ancestry":[9,0],"exact_strength":"5","approximate_strength":5,"uncertainty_percent":0.4898979485566356,"left_ml":100.0000,"reading":4.750000000,"verdict":"passed"},{"solution":11,"standing":"trusted","made_by":{"solution":11,"source":0,"draws":[{"pipette":"bulb 10","volume_ml":10.0000}],"flask_ml":100.0000,"filled_ml":100.0000},"ancestry":[0],"exact_strength":"100","approximate_strength":100,"uncertainty_percent":0.3265986323710904,"left_ml":100.0000,"verdict":"unread"}]}
