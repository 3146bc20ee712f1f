input temperature 17..19 step 0.5   # numbers; the step is 1 unless it's given
input equipment idle heating        # labels
actions off low high
fallback off

temperature,equipment,actions
17,idle,low
17,heating,high
17.5,idle,low
17.5,heating,low high               # either will do
18,idle,off low
18,heating,low
18.5,idle,off
18.5,heating,off low
19,idle,off                         # 19,heating can never occur, so it's left out
