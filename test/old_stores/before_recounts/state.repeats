ÝôËåsbÓ;49k( £Øx÷ÓÍàœ©övóWjŽ&