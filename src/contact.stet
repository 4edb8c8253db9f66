// A customer's details. Every contact has every field, whichever of them its country uses.
import json { Json }

// `key` is the field's name in a template.
pub table Field | key: Str      | caption: Str  | is_address: Bool {
  person        | "name"        | "Name"        | false
  company       | "company"     | "Company"     | false
  street        | "street"      | "Street"      | true
  apartment     | "apartment"   | "Apartment"   | true
  district      | "district"    | "District"    | true
  town          | "town"        | "Town"        | true
  region        | "region"      | "Region"      | true
  postal_code   | "postal code" | "Postal code" | true
  phone         | "phone"       | "Phone"       | false
}

pub data Contact {
  country: Text,
  name: Text = "",
  company: Text = "",
  street: Text = "",
  apartment: Text = "",
  district: Text = "",
  town: Text = "",
  region: Text = "",
  postal_code: Text = "",
  phone: Text = "",
  // Pasted text that belongs in no field.
  leftovers: List<Text> = [],
}

pub Contact is Json

pub fn Contact.get(self, field: Field) -> Str {
  match field {
    :person => @name
    :company => @company
    :street => @street
    :apartment => @apartment
    :district => @district
    :town => @town
    :region => @region
    :postal_code => @postal_code
    :phone => @phone
  }
}

pub fn Contact.set(edit self, field: Field, take value: Text) {
  claim @get(field) == old value
  claim every other: Field { other == field or @get(other) == (old self).get(other) }
  claim @country == old @country and @leftovers == old @leftovers

  match field {
    :person => @name = value
    :company => @company = value
    :street => @street = value
    :apartment => @apartment = value
    :district => @district = value
    :town => @town = value
    :region => @region = value
    :postal_code => @postal_code = value
    :phone => @phone = value
  }
}

pub fn Contact.has(self, field: Field) -> Bool { not @get(field).is_blank() }

pub fn Contact.has_name(self) -> Bool { @has(:person) or @has(:company) }

pub fn Contact.trimmed(self) -> Contact {
  claim result.country == @country and result.leftovers == @leftovers

  var trimmed = self
  for field in Field.all { trimmed.set(field, @get(field).trim()) }
  trimmed
}
