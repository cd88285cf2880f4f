Mae'r dreth gyngor yng Nghymru'n talu am ofal iechyd meddwl.
Daw cynllun datblygu cynaliadwy gan y cyngor sir, heb TAW.
