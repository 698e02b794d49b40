q { display: block; font-size: .9em }
