// The group whose threads are lit, because its row in the list has the pointer or the focus.
import ./project

var lit_name: Text? = none

pub live lit_group = project.circuit.groups.find_where(group => group.name == @lit_name)

pub fn light_group(name: Text?) { @lit_name = name }
